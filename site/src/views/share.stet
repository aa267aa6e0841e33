// An estimate's share, which says so when there are unknown groups that it leaves out.
import ../rules/estimate { Estimate }
import ../rules/figures

pub view Share(estimate: Estimate) {
  <b class="share">
    {figures.share(estimate)}
    if estimate.has_unknown() {
      <small data-tip="Plus an unknown part of {figures.reviews(estimate.unknown)}">" + ?"</small>
    }
  </b>
}
