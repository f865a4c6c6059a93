fn hundreds(count: Int) -> Text { List.filled_by(count, i => "{i * 100}").join(" ") }

expect parse("900 0+300 300 0+550") == [300, 550, 900]
expect parse("  12+050.49\t12050   999.5 ") == [1000, 12_050]
expect parse(each("", "  ")) == []
expect parse(each("500 abc", "12+50", "-5", "300,500", "300, 500", "12.050", "10000000")) is none

test "there can be 20 gates, however often each is written" {
  expect parse(hundreds(20))?.size == 20
  expect parse("{hundreds(20)} 0+100 1900.4") == parse(hundreds(20))
  expect parse(hundreds(21)) is none
}

test "what's typed comes back in order, each once, and reads back as it's shown" (
  typed: List<Chainage>,
) {
  expect parse(typed.map(at => "{at}").join(" ")) == parse(label(typed))
  gates = parse(label(typed)) else {
    expect Set.of(typed).size > 20
    return
  }

  expect typed.all(at => gates.count(gate => gate == at) == 1) and gates.all(at => typed.has(at))
  expect gates == gates.sorted() and parse(label(gates)) == gates
}
