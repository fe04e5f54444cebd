// Diseases, pests and other faults of the soil.
import ./calendar { Years }
import ./name { Name }

// With no families named, it harms them all.
pub data Trouble { name: Name, families: List<Name> }

pub fn Trouble.harms(self, family: Name) -> Bool { @families.is_empty() or @families.has(family) }

// The program assumes the worst of a trouble that isn't here: it harms everything until it's cured.
pub table CommonTrouble | label: Str        | years: Years {
  blight                | "blight"          | 3
  clubroot              | "clubroot"        | 7
  potato_nematode       | "potato-nematode" | 7
  white_rot             | "white-rot"       | 15
  wilt                  | "wilt"            | 5
}

pub fn CommonTrouble.called(name: Name) -> CommonTrouble? {
  CommonTrouble.all.first_where(trouble => Name(trouble.label) == name)
}

pub fn CommonTrouble.families(self) -> List<Name> {
  match self {
    :blight | :potato_nematode => [Name("nightshade")]
    :clubroot => [Name("brassica")]
    :white_rot => [Name("onion")]
    :wilt => [Name("nightshade"), Name("rose")]
  }
}
