// The words of one line of an edit list.
import scan
import system

// Something wrong with what a person asked for.
pub data Mistake { message: Text }

pub Mistake is Shown {
  fn text(self) -> LogLine { "{system.unquoted_line(@message)}" }
}

pub data Word { text: Text, is_quoted: Bool }

pub type Words { left: Deque<Word> }

const word_ends = ascii_set(" \t\"'")

// Either kind of quote keeps text together, and there are no escapes. # starts a comment.
pub fn Words.of(line: Str) -> Words {
  var scanner = scan.new(line, scan.Comments { line: "#" }), left = Deque<Word>()
  while scanner.skip_to_token() is some(first) {
    if first is '"' | '\'' {
      quote = if first == '"' { "\"" } else { "'" }
      _ = scanner.eat(quote)
      left.push_back(Word { text: scanner.eat_until_text(quote), is_quoted: true })
      if not scanner.eat(quote) { fail Mistake { message: "a quote isn't closed" } }
    } else {
      left.push_back(Word { text: scanner.eat_until_one_of(word_ends), is_quoted: false })
    }
  }

  Words { left }
}

pub fn Words.is_empty(self) -> Bool { @left.is_empty() }

// Takes the next word if `read_word` makes something of it.
pub fn Words.next_as<T: Owned>(edit self, read_word: fn(Word) -> T?) -> T? {
  value = try read_word(try @left.first())
  _ = @left.pop_front()
  value
}

// Likewise, for a word that isn't in quotes.
pub fn Words.bare_as<T: Owned>(edit self, read_text: fn(Str) -> T?) -> T? {
  @next_as(word => if word.is_quoted { none } else { read_text(word.text) })
}

// Takes this keyword if it's next.
pub fn Words.eat(edit self, keyword: Str) -> Bool {
  @bare_as(text => if text == keyword { true } else { none }) is not none
}

pub fn Words.expected(self, what: Str) -> Mistake {
  found = if @left.first() is some(word) { "`{word.text}`" } else { "nothing" }
  Mistake { message: "expected {what}, but found {found}" }
}

pub fn Words.expect_end(self) {
  if not @is_empty() { fail @expected("the end of the line") }
}
