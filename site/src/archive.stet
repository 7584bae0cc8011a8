// Where the page gets its log. It's a port so that a test can have the page replay another one.
import ./invention/fortnight
import ./replay { Entry }

pub port Archive {
  entries() -> List<Entry>
}

pub data Invented {}

pub Invented is Archive {
  fn entries(self) -> List<Entry> { fortnight.entries() }
}
