// Lemmas that take a proof from one line of the feed to all of them.
part of feed_meaning

// Adding text doesn't change the lines that were already finished.
pub proof fn lines_of_joined(whole_lines: [u8], rest: [u8]) {
  require whole_lines.size == 0 or whole_lines.last() == '\n'
  claim (whole_lines + rest).parts('\n') == finished_lines(whole_lines) + rest.parts('\n')
}

// If the lines so far have pulled the right captions, and so does one more, then all of them have.
pub proof fn pulls_add_up(
  first: Desk,
  before: Desk,
  after: Desk,
  lines: [[u8]],
  line: [u8],
  known: Int,
) {
  require known <= lines.size and identical(before.roster, first.roster)
  require is_true_to(before, lines) and are_pulls_right(first, before, lines, known)
  require after.queue == before.queue.filter(
    id => not takes_off(words_in(line), before.roster.player(id), before.on_court.has(id))
  )
  claim are_pulls_right(first, after, lines + [line], known)

  all = lines + [line]
  prove all[..all.size - 1] == lines
  prove every id in first.queue {
    is_taken_off(all, known, first.roster.player(id))
      == (is_taken_off(lines, known, first.roster.player(id))
        or takes_off(words_in(line), first.roster.player(id), before.on_court.has(id)))
  }

  filter_twice(
    first.queue,
    id => first.roster.has(id) and not is_taken_off(lines, known, first.roster.player(id)),
    id => first.roster.has(id)
      and not takes_off(words_in(line), first.roster.player(id), before.on_court.has(id)),
    id => first.roster.has(id) and not is_taken_off(all, known, first.roster.player(id)),
  )
}

proof fn filter_twice<T: Exact>(xs: [T], f: fn(T) -> Bool, g: fn(T) -> Bool, both: fn(T) -> Bool) {
  require every x in xs { both(x) == (f(x) and g(x)) }
  claim identical(xs.filter(f).filter(g), xs.filter(both))
}

// The same holds for the caption on air.
pub proof fn cuts_add_up(
  first: Desk,
  before: Desk,
  after: Desk,
  lines: [[u8]],
  line: [u8],
  known: Int,
) {
  require known <= lines.size
    and identical(before.roster, first.roster)
    and identical(after.roster, first.roster)
  require is_true_to(before, lines) and is_true_to(after, lines + [line])
  require is_cut_right(first, before, lines, known) and after.is_cut_only_if_needed(before)
  require if before.is_near_replay() { after.is_near_replay() }
  claim is_cut_right(first, after, lines + [line], known)
}

pub proof fn pulls_those_who_left(before: Desk, after: Desk, off: [PlayerId]) {
  require after.queue == before.queue.filter(id => not off.has(id))
  require every id: PlayerId {
    off.has(id) == (before.on_court.has(id) and not after.on_court.has(id))
  }

  claim after.has_pulled_those_who_left(before)
}

proof fn words_after_space(line: [u8], space: u8, back: [u8]) {
  require space.is_space()
  claim without_mark(line + [space] + back).word_list()
    == without_mark(line).word_list() + back.word_list()

  prove without_mark(line + [space] + back) == without_mark(line) + [space] + back
}

proof fn return_changes_nothing(desk: Desk, text: [u8]) {
  require is_true_to(desk, finished_lines(text + ['\n']))

  spec lines = finished_lines(text + ['\r', '\n'])
  claim is_true_to(desk, lines) and lines.size == finished_lines(text + ['\n']).size

  start = (text.find_last_where(byte => byte == '\n') else -1) + 1
  earlier = finished_lines(text[..start])
  last = text[start..]
  one_more_line(text[..start], last)
  one_more_line(text[..start], last + ['\r'])
  prove text + ['\n'] == text[..start] + last + ['\n']
  prove text + ['\r', '\n'] == text[..start] + (last + ['\r']) + ['\n']
  words_after_space(last, '\r', [])
  prove words_in(last + ['\r']) == words_in(last)
  prove lines[..lines.size - 1] == earlier and (earlier + [last])[..earlier.size] == earlier
}

proof fn one_more_line(whole_lines: [u8], line: [u8]) {
  require not ends_mid_line(whole_lines) and not line.has('\n')
  claim finished_lines(whole_lines + line + ['\n']) == finished_lines(whole_lines) + [line]
}
