fn fitted(sentences: [Str], width: Size, height: Size) -> List<Text> {
  lines = fit(sentences.map(text => [Run { text }]), width, height)
  lines.map(line => line.map(run => run.text).join(""))
}

test "sentences are wrapped where there's room, and otherwise end between words" {
  (gift, cash) = ("The community fund will pay", "Cash will pay the rest, of")
  sentences = ["{gift} ~1,234.56", "{cash} ~6,543.21"]
  expect fitted(sentences, 40, 2) == sentences
  expect fitted(sentences, 34, 4) == [gift, "~1,234.56", cash, "~6,543.21"]
  expect fitted(sentences, 34, 3) == [gift, "~1,234.56", "{cash} …"]
  expect fitted(sentences, 34, 2) == ["{gift} …", "{cash} …"]
}

test "the largest amount is never broken over two lines, however narrow the screen" {
  largest = "~92,233,720,368,547,758.07"
  expect fitted(["It will cost {largest}, in all."], each(0..60), 9)
    .any(line => line.contains(largest))
}

test "a sentence that just fits isn't wrapped" {
  sentence = [Run { text: "The community fund will pay ~1,234.56" }]
  expect wrap(sentence, 37).size == 1 and wrap(sentence, 36).size == 2
}
