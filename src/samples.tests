// Generated panels for the tests. They use few segments, so that the varieties overlap a lot.

pub type Letter = a | b | c | d | e | f
pub data Word { letter: Letter, is_backward: Bool }
pub type Words = List<Word> where 1 <= it.size <= 10
pub type Lists = List<Words> where 1 <= it.size <= 7

pub fn spell(words: [Word]) -> Text {
  words.map(word => "{word.letter.name}{if word.is_backward { "-" } else { "" }}").join(" ")
}

// The varieties are called v0, v1 and so on.
pub fn file(lists: [Words]) -> Text {
  var text = ""
  for index, words in lists { text.add("v{index}: {spell(words)}\n") }
  text
}
