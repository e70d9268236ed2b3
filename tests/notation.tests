// A short way to write records. Each word is a pair and its round, so "AB0 CD12" has the pair of A
// and B in round 0, and that of C and D in round 12.
import rounds { Schedule }

pub fn records(words: Str) -> List<(Text, Text, Size)> {
  words.words().map(word => {
    round: Size = word[2..].to_int() else panic("a record ends with its round")
    (copy word[..1], copy word[1..2], round)
  })
}

pub fn resume(words: Str, played: Size) -> Schedule<Text> {
  Schedule<Text>.resume(records(words), played)
}
