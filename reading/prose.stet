// Small questions about the characters and words of running text.

import unicode

// The ordinary, no-break, thin and narrow no-break spaces. A tab separates columns, not words.
pub fn is_space(char: Char) -> Bool { char is ' ' | '\u{a0}' | '\u{2009}' | '\u{202f}' }

pub fn is_blank(char: Char) -> Bool { char.is_space() or is_space(char) }

pub const ascii_letters = ascii_set_where(byte => byte is 'a'..='z' | 'A'..='Z')

// Skips the space between two words, which may wrap a line but can't end a paragraph.
pub fn skip_space(text: Str) -> Str {
  (_, rest) = unicode.split_prefix_where(text, is_space)
  next_line = rest.trim_prefix("\r").strip_prefix("\n") else return rest
  unicode.split_prefix_where(next_line, is_space).1
}

// Skips the space or hyphen that joins two words.
pub fn past_joint(text: Str) -> Str { skip_space(text.trim_prefix("-")) }

// Drops the space, hyphen or emphasis that joins the end of the text to a next word. A dash or a
// bullet joins nothing, and stays.
pub fn trim_joint(text: Str) -> Str {
  (head, gap) = unicode.split_suffix_where(text, is_between_words)
  if has_dash(gap) or has_bullet(gap) { text } else { head }
}

// Returns the letters at the very start of the text in lower case, and the text after them.
pub fn split_word(text: Str) -> (Text, Str) {
  (word, rest) = unicode.split_prefix_where(text, unicode.is_letter)
  (word.lower_ascii(), rest)
}

// Returns the letters at the very end of the text, in lower case.
pub fn last_word(text: Str) -> Text {
  unicode.split_suffix_where(text, unicode.is_letter).1.lower_ascii()
}

// Returns what follows a whole word at the start of the text, in any capitals.
pub fn strip_word(text: Str, word: Str) -> Str? {
  from text

  if not (try text.slice(0, word.size)).equals_no_case_ascii(word) { return none }
  rest = text[word.size..]
  if starts_with_letter(rest) { none } else { rest }
}

pub fn strip_article(text: Str) -> Str? { strip_word(text, "a") else strip_word(text, "an") }

pub fn first_char(text: Str) -> Char? {
  var rest = text
  rest.next_char()
}

pub fn starts_with_digit(text: Str) -> Bool { text.get(0) is some(byte) and byte.is_digit() }

pub fn starts_with_letter(text: Str) -> Bool {
  first_char(text) is some(char) and unicode.is_letter(char)
}

// Returns what follows a phrase at the start of the text, however its words are spaced.
pub fn strip_phrase(
  text: Str,
  phrase: Str,
  ignore_case: Bool = true,
  allow_hyphens: Bool = false,
) -> Str? {
  var rest = text
  for index, word in phrase.split(' ') {
    if index > 0 {
      after_space = skip_space(if allow_hyphens { rest.trim_prefix("-") } else { rest })
      if after_space.size == rest.size { return none }
      rest = after_space
    }

    found = try rest.slice(0, word.size)
    if found != word and not (ignore_case and found.equals_no_case_ascii(word)) { return none }
    rest = rest[word.size..]
  }

  rest
}

pub fn last_char(text: Str) -> Char? {
  var rest = text
  rest.next_back()
}

// Says whether a digit comes last, apart from a space or a hyphen.
pub fn ends_with_digits(text: Str) -> Bool {
  last_char(unicode.split_suffix_where(text, is_blank).0.trim_suffix("-")) is some('0'..='9')
}

// Says whether a new word can begin after this text. It can't in "$5", "I-95" or "v1.5".
pub fn ends_with_opening(text: Str) -> Bool {
  last = last_char(text) else return true
  is_blank(last) or text.ends_with("--") or openers.has(last)
}

const openers = "([\{\"'“‘«—~≈=<>≤≥*_|;".char_list()

// Says whether punctuation, or the end of a line or of the text, comes next.
pub fn is_at_pause(text: Str) -> Bool {
  text.get(0) is none | some('.' | ',' | ';' | '!' | '?' | ')' | '\r' | '\n')
}

// Returns the runs of letters in a text, in lower case.
pub fn words(text: Str) -> List<Text> {
  unicode
    .split_where(text, char => not unicode.is_letter(char))
    .filter(word => word != "")
    .map(word => word.lower_ascii())
}

pub fn word_set(text: Str) -> Set<Text> { Set.of(words(text)) }

pub const hedges =
  word_set("about almost approx approximately around exactly just nearly only roughly some")

const tails: List<Text> = ["-long", "-wide", "-tall", "-high", "-deep", "-thick"]

// Returns the size of the ending in "10-mile-long", which a parenthesis mustn't cut off.
pub fn tail_size(after: Str) -> Size {
  tail = tails.first_where(
    tail => after.strip_prefix(tail) is some(rest) and not starts_with_letter(rest)
  )
  tail?.size else 0
}

pub const articles = word_set("a an the")

pub const determiners =
  articles.union(word_set("my your his her its our their this these those each every"))

// Returns the last few words of the clause that ends here, nearest first and in lower case.
pub fn words_before(text: Str, limit: Size) -> List<Text> {
  var found = List<Text>(), rest = text
  while found.size < limit {
    (head, gap) = unicode.split_suffix_where(
      rest,
      char => is_between_words(char) or char is ':' | '(' | '~' | '≈',
    )
    (earlier, word) = unicode.split_suffix_where(head, unicode.is_letter)
    if word == "" or gap.count("\n") > 1 or (has_bullet(gap) and not gap.has(':')) { break }
    found.push(word.lower_ascii())
    rest = earlier
  }

  found
}

// Returns the next few words of the clause that goes on from here, in lower case.
pub fn words_after(text: Str, limit: Size) -> List<Text> {
  var found = List<Text>(), rest = text
  while found.size < limit and next_word(rest) is some((word, later)) {
    found.push(word)
    rest = later
  }

  found
}

// Returns the next word of the clause in lower case, and the text after it.
pub fn next_word(text: Str) -> (Text, Str)? {
  (gap, tail) = unicode.split_prefix_where(text, is_between_words)
  (word, later) = unicode.split_prefix_where(tail, unicode.is_letter)
  if word == "" or gap.count("\n") > 1 or has_dash(gap) or has_bullet(gap) { return none }
  (word.lower_ascii(), later)
}

// Says whether the gap between two words has a hyphen that parts them, and doesn't join them.
fn has_dash(gap: Str) -> Bool {
  (before, after) = gap.cut('-')
  next = first_char(after else return false) else return false
  next == '-' or (is_blank(next) and last_char(before) is some(last) and is_blank(last))
}

fn has_bullet(gap: Str) -> Bool {
  gap.cut('\n').1 is some(line) and line.trim_start().bytes is ['-' | '*', ' ', ..]
}

// Says whether a colon, a parenthesis or a dash ends the text, apart from a word such as "about".
pub fn ends_with_lead_in(text: Str) -> Bool {
  var rest = text
  loop {
    (head, gap) = unicode.split_suffix_where(rest, char => not unicode.is_letter(char))
    if gap.has(':') or gap.has('(') or has_dash(gap) { return true }
    (earlier, word) = unicode.split_suffix_where(head, unicode.is_letter)
    if not hedges.has(word.lower_ascii()) { return false }
    rest = earlier
  }
}

// Says whether a new line comes next, and opens with a capital as a new statement would.
pub fn starts_new_statement(text: Str) -> Bool {
  (gap, rest) = unicode.split_prefix_where(text, is_between_words)
  gap.has('\n') and rest.bytes is ['A'..='Z', 'a'..='z', ..]
}

// Says whether the text has no digits or punctuation.
pub fn has_only_words(text: Str) -> Bool {
  text.chars.all(char => unicode.is_letter(char) or is_between_words(char))
}

// Asterisks and underscores are Markdown's emphasis.
fn is_between_words(char: Char) -> Bool { is_space(char) or char is '\r' | '\n' | '-' | '*' | '_' }
