// Why an answer's line splits back into the words that it was made from.
part of protocol

proof fn nudge_reads_back(id: u64, given: Answer, rest: [u8]) {
  require rest.is_empty() or rest[0] == ' ', not rest.has('\n')

  spec (ra, dec) = (signed_decimal(given.steps.ra), signed_decimal(given.steps.dec))
  spec note = given.note.word.bytes
  spec line =
    "NUDGE ".bytes + signed_decimal(Int(id)) + [' '] + ra + [' '] + dec + [' '] + note + rest
  claim if given.steps == motors.still or given.note.allows_steps() {
    is_nudge(line, id, given.steps)
  }

  five_words("NUDGE", signed_decimal(Int(id)), ra, dec, note, rest)
}

proof fn five_words(a: [u8], b: [u8], c: [u8], d: [u8], e: [u8], rest: [u8]) {
  require not (a.has(' ') or b.has(' ') or c.has(' ') or d.has(' ') or e.has(' '))
  require rest.is_empty() or rest[0] == ' '

  spec words = (a + [' '] + b + [' '] + c + [' '] + d + [' '] + e + rest).parts(' ')
  claim words.size >= 5
    and words[0] == a
    and words[1] == b
    and words[2] == c
    and words[3] == d
    and words[4] == e

  // Each step joins on one more word.
  parts_join(a, ' ', b)
  parts_join(a + [' '] + b, ' ', c)
  parts_join(a + [' '] + b + [' '] + c, ' ', d)
  parts_join(a + [' '] + b + [' '] + c + [' '] + d, ' ', e)
}
