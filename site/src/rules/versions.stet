// How common a theme is in each version of the game.
import ./estimate { Estimate, estimate }
import ./findings { tally }
import ./marks { Theme }
import ./names { by_version, positions, version_name }
import ./study { Study }

// `groups` has the positions of the version's groups. `estimate` is none if they're all unknown.
pub data VersionShare { name: Text, groups: List<Size>, estimate: Estimate? }

pub fn shares_by_version(study: Study, theme: Theme) -> List<VersionShare> {
  // Each share is the sample's own estimate, from all of that version's groups and no others.
  claim every share in result {
    share.estimate == estimate(share.groups.map(group => tally(study.sample, group, theme)))
  }

  claim every share in result {
    is_permutation(
      share.groups,
      positions(study.groups)
        .filter(at => version_name(study.groups[at].label.version) == share.name),
    )
  }

  claim every group in study.groups {
    any share in result { share.name == version_name(group.label.version) }
  }

  by_version(study.groups).map(band => VersionShare {
    name: band.name,
    groups: band.groups,
    estimate: estimate(band.groups.map(group => tally(study.sample, group, theme))),
  })
}
