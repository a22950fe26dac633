// Tells the names at the end of a report's line from words that a person has added after them. The
// tree may have been edited, which changes its labels, so any label that report.stet could make
// from its names counts.
import unicode
import ./page { Comment }
import ./sketch { Fork }
import ./wording { Part, links }

pub type Names {
  known: Set<Text> = Set(),
  sizes: Set<Int> = Set(),
  quotes_pick: Bool = false,  // Some name has the words that come before a pick's last name.
  quotes_lead: Bool = false,  // Some name has those that come before a verdict's last names.
}

// Some letters join up with a space, so a name may have one at either end, which a row may lose.
fn Names.add(edit self, name: Str) {
  for form in [name, name.trim_start(), name.trim_end(), name.trim()] {
    if form.is_empty() { continue }
    @known.add(form)
    @sizes.add(form.size)
  }
}

fn Names.look_for_quotes(edit self, name: Str) {
  if wording.quotes_pick(name) { @quotes_pick = true }
  if wording.quotes_lead(name) { @quotes_lead = true }
}

fn Names.add_tree(edit self, fork: Fork) {
  @look_for_quotes(fork.name)
  for branch in fork.branches {
    @add(branch.name)
    @look_for_quotes(branch.name)
    if branch.to is :fork(next) { @add_tree(next) }
  }
}

// The names that the old report's rows start with count too. Otherwise, once "Walk away" had been
// shortened to "Walk", "away" would pass for a remark.
pub fn Names.new(root: Fork, below: [Comment]) -> Names {
  var names = Names {}
  names.add_tree(root)
  names.add(wording.rest_of_tie)
  for comment in below {
    label = wording.row_label(comment.text) else continue
    for name in wording.names_in_label(label) { names.add(name) }
  }

  names
}

fn goes_on_with_word(rest: Str) -> Bool {
  (glyph, _) = rest.bytes.decode_char(0) else return false
  unicode.is_letter(glyph) or unicode.is_digit(glyph)
}

// Returns what's left of the text after each name, or step of a label, that it starts with.
pub fn Names.rests(self, text: Str) -> List<Str> {
  var rests = List<Str>()
  for size in @sizes {
    if text.slice(0, size) is some(start) and @known.has(start) { rests.push(text[size..]) }
  }

  rests.append(wording.after_numbered_name(text))
  rests
    .filter(rest => not goes_on_with_word(rest))
    .flat_map(rest => [rest, wording.after_position(rest) else rest])
    .map(rest => rest.trim_start_chars(wording.repeat_mark))
}

// Whether the text starts with a name, and goes on in one of these ways.
pub fn Names.starts(self, text: Str, followed_by: [Str]) -> Bool {
  @rests(text).any(rest => followed_by.any(words => rest.starts_with(words)))
}

type Ending = names_alone | remark | no_known_name

// `stops` has what a report may put after the names. Those before the first known one are skipped,
// since they may have been renamed.
fn Names.read_ending(self, text: Str, stops: [Str]) -> Ending {
  var has_name = false, is_linked = List.filled(text.size + 1, false)
  for at in 0..text.size {
    is_start = if has_name {
      is_linked[at]
    } else {
      at == 0 or links.any(link => text.bytes[..at].ends_with(link))
    }

    if not is_start { continue }
    for rest in @rests(text[at..]) {
      if stops.has(rest) { return :names_alone }
      has_name = true
      for link in links {
        if rest.strip_prefix(link) is some(next) { is_linked[text.size - next.size] = true }
      }
    }
  }

  if has_name { :remark } else { :no_known_name }
}

// A remark may say "choose" too, so a later one only counts if it could be a name's.
fn Names.has_remark_on_pick(self, line: Str) -> Bool {
  var endings = List<Ending>(), rest = line
  while wording.from_picked_option(rest) is some(picked) and (endings.is_empty() or @quotes_pick) {
    endings.push(@read_ending(picked, wording.pick_ends))
    rest = line[line.size - picked.size - 1..]
  }

  endings.has(:remark) and not endings.has(:names_alone)
}

// Whether this is a row, a pick or a verdict, with more words after the name that it ended with.
pub fn Names.has_remark(self, line: Str) -> Bool {
  if wording.last_column(line) is some(text) { return @read_ending(text, [""]) is :remark }
  if Part.pick.matches(line) { return @has_remark_on_pick(line) }
  not @quotes_lead
    and wording.runners_up(line) is some(text)
    and @read_ending(text, [wording.full_stop]) is :remark
}
