// How the page puts things into words.
import ./hours { Activity }
import ./job { Work }

pub table heading(activity: Activity) -> Str {
  :handwork   => "Handwork"
  :drying     => "Usual drying"
  :damp       => "Added by the damp"
  :dry_book   => "Press held by a dry book"
  :full_press => "Press in proper use"
  :no_binder  => "No binder free"
  :shut       => "Shop shut"
}

// These are the words before a job's title.
pub fn doing(work: Work) -> Text {
  match work {
    :task(kind) => kind.doing
    :emptying(press) => "emptying the {press.label} of"
  }
}

// These are the words after "waiting".
pub fn awaited(work: Work) -> Text {
  match work {
    :task(kind) => "for {kind.noun}"
    :emptying(_) => "to come out"
  }
}
