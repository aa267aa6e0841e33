// Sorts the groups into the versions of the game, and says how common a theme is in each.
import ./estimate { Estimate, estimate }
import ./findings { tally }
import ./groups { Group, Label }
import ./marks { Theme }
import ./names { in_order, positions, version_and_batch_name, version_name }
import ./study { Study }

// Some groups that are shown together, by their positions in the study.
pub data Band { key name: Text, groups: List<Size>, size: Int }

fn bands(groups: [Group], name_of: fn(Label) -> Text) -> List<Band> {
  in_order(groups).group_by(at => name_of(groups[at].label)).map((name, members) => Band {
    name,
    groups: members,
    size: members.sum(at => groups[at].deck.size),
  })
}

// There's a band for each version of each batch.
pub fn by_version_and_batch(groups: [Group]) -> List<Band> { bands(groups, version_and_batch_name) }

// There's a band for each version, whichever batches it came in.
pub fn by_version(groups: [Group]) -> List<Band> {
  claim every band in result {
    is_permutation(
      band.groups,
      positions(groups).filter(at => version_name(groups[at].label.version) == band.name),
    )
  }

  claim every group in groups {
    any band in result { band.name == version_name(group.label.version) }
  }

  bands(groups, label => version_name(label.version))
}

// `groups` has the positions of the version's groups. `estimate` is none if they're all unknown.
pub data VersionShare { name: Text, groups: List<Size>, estimate: Estimate? }

pub fn shares_by_version(study: Study, theme: Theme) -> List<VersionShare> {
  // Each share is the sample's own estimate, from all of that version's groups and no others.
  claim every share in result {
    share.estimate == estimate(share.groups.map(group => tally(study.sample, group, theme)))
  }

  claim every share in result {
    is_permutation(
      share.groups,
      positions(study.groups)
        .filter(at => version_name(study.groups[at].label.version) == share.name),
    )
  }

  claim every group in study.groups {
    any share in result { share.name == version_name(group.label.version) }
  }

  by_version(study.groups).map(band => VersionShare {
    name: band.name,
    groups: band.groups,
    estimate: estimate(band.groups.map(group => tally(study.sample, group, theme))),
  })
}
