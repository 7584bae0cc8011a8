// Where the page gets its log. It's a port so that a test can have the page replay another one.
import ./changes { Changes }
import ./invention/fortnight
import ./replay { Entry }

pub port Archive {
  entries(changes: Changes) -> List<Entry>
}

pub data Invented {}

pub Invented is Archive {
  fn entries(self, changes: Changes) -> List<Entry> { fortnight.entries(changes) }
}
