// The marks that are half made. Each review keeps its own, so a look at another screen loses
// nothing.
import ./rules/draft { Draft }
import ./rules/study { Source }

var drafts = Map<Source, Draft>()

pub fn of(source: Source) -> Draft { @drafts.get(source) else Draft {} }

pub fn change(source: Source, make_change: fn(edit Draft)) {
  make_change(edit @drafts.get_or_insert(source, Draft {}))
}

pub fn discard(source: Source) { @drafts.swap_remove(source) }

pub fn discard_all() { @drafts.clear() }
