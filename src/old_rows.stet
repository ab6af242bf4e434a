// Saved types as earlier releases had them. They're only read, and then upgraded.
import zone { LocalTime }
import server/store
import ./names { Label, Name }
import ./state { Title }
import ./timeline { Correction }

pub data NameV1 { text: Name }

pub NameV1 is Shown {
  fn text(self) -> Text { @text }
}

pub NameV1 is FromText {
  fn read(text: Str) -> NameV1? { NameV1 { text: try Name.of(text) } }
}

pub data FileV1 { name: NameV1, camera: Label? = none, taken_at: LocalTime? = none }
pub FileV1 is store.Row

pub data StepV1 { from: NameV1, to: NameV1 }
pub StepV1 is store.Row

pub data ShootV1 {
  title: Title,
  values: Map<Text, Text>,
  corrections: Map<Text, Correction> = Map(),
  file_counts: Map<Text, Int> = Map(),
  revision: Int = 0,
}

pub ShootV1 is store.Row
