// What a field offers for the words that were typed, when there are too many choices to draw.
import text_search
import unicode

// `left_out` counts the matches that there was no room for.
pub data Shortlist<T> { shown: List<T>, left_out: Int }

// A choice whose whole name was typed comes first, since there's nothing more to type to reach it.
// The rest keep their order.
pub fn find<T: Copy + Owned>(
  choices: [T],
  name_of: fn(T) -> Text,
  typed: Str,
  limit: Size,
) -> Shortlist<T> {
  var found = List<(Fit, Size)>()
  for i, choice in choices {
    if fit(name_of(choice), typed) is some(how_well) { found.push((how_well, i)) }
  }

  found.sort_by(((how_well, _)) => Int(how_well))
  shown = found[..min(limit, found.size)].map(((_, i)) => copy choices[i])
  Shortlist { left_out: found.size - shown.size, shown }
}

// The best is first.
type Fit = whole | whole_but_for_accents | part

// No two destinations have the same `name_key`, but two may differ only in their accents.
fn fit(name: Str, typed: Str) -> Fit? {
  if typed.is_empty() { return :part }
  if unicode.name_key(name) == unicode.name_key(typed) { return :whole }
  if text_search.fold(name.trim()) == text_search.fold(typed.trim()) {
    return :whole_but_for_accents
  }

  if text_search.contains(name, typed) { :part } else { none }
}

// Goes around the field. The count is drawn inside that, since its list may open above or below.
pub view CountLeftOut(count: Int, children: view()) {
  <div class="shortlist" class.cut-short={count > 0}>
    children()
    <small class="muted" role="status">
      if count > 0 { "{count.with_commas()} more not listed" }
    </small>
  </div>
}
