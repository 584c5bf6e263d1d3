import json
import ./protocol { Reply }
import ./samples

type Step = add(words: u8) | work

test "each word of each page is answered once, in order" (steps: List<Step>) {
  lexicon = samples.load_with("dictionary.csv", "form,kinds,meaning\n")
  var backlog = Backlog(), expected = List<Text>(), sent = ""
  for id, step in steps.first_items(12) {
    match step {
      :add(words) => {
        var text = ""
        for number in 0..Int(words) {
          expected.push("{id} {text.size} ŵ{number}")
          text.add("ŵ{number}, ")
        }

        expected.push("{id} done {words}")
        expect backlog.add(Page { id, text })
      }
      :work => if not backlog.is_empty() { sent.add(backlog.next_batch(lexicon).text) }
    }
  }

  while not backlog.is_empty() { sent.add(backlog.next_batch(lexicon).text) }

  expect expected == sent.lines().map(line => match json.decode<Reply>(line) {
    :word(word) => "{word.id} {word.start else -1} {word.written}"
    :done(done) => "{done.id} done {done.words}"
    :error(refusal) => refusal.message
  })
}

test "a full backlog has room again once a page is started" {
  (size, count) = each((0, 1024), (1 << 17, 32))
  page = Page { id: 1, text: " ".repeat(size) }
  var backlog = Backlog()
  for _ in 0..count { expect backlog.add(page) }
  expect not backlog.add(page)
  _ = backlog.next_batch(samples.lexicon())
  expect backlog.add(page)
}
