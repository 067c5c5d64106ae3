// Picks a shipping tariff for each parcel, by its postcode, its weight and its longest side.
import rangecuts { Classifier, Options, Range, Rule }

// The classifier only deals in ids. Here an id is a position in this list.
const names: List<Text> = ["letter", "local van", "standard", "freight", "suspended"]

fn tariff(id: Int, priority: Int, postcodes: Range, grams: Range, cm: Range) -> Rule {
  Rule { id, priority, ranges: [postcodes, grams, cm] }
}

fn quote(tariffs: Classifier, postcode: Int, grams: Int, cm: Int) {
  name = if tariffs.lookup([postcode, grams, cm]) is some(id) { names[id] } else { "no service" }
  Console.print("{grams} g, {cm} cm, to {postcode}: {name}")
}

fn main() {
  inland = Range(10_000, 99_999)
  rules = [
    tariff(0, priority: 3, postcodes: Range.any(), grams: Range(0, 100), cm: Range(0, 25)),
    tariff(
      1,
      priority: 2,
      postcodes: Range(10_000, 14_999),
      grams: Range(0, 30_000),
      cm: Range.any(),
    ),
    tariff(2, priority: 1, postcodes: inland, grams: Range(0, 20_000), cm: Range(0, 120)),
    tariff(3, priority: 0, postcodes: inland, grams: Range.any(), cm: Range.any()),
  ]

  var tariffs = Classifier.new(3, rules, Options { memory_budget: 4096, leaf_size: 2 })
  Console.print("A lookup takes at most {tariffs.worst_case()} comparisons.")
  quote(tariffs, 12_000, 40, 20)
  quote(tariffs, 12_000, 25_000, 150)
  quote(tariffs, 80_331, 25_000, 150)
  quote(tariffs, 500, 2000, 30)

  Console.print("A flood closes 12000, and the local van is sold.")
  tariffs.insert(
    tariff(4, priority: 9, postcodes: Range.only(12_000), grams: Range.any(), cm: Range.any())
  )
  _ = tariffs.remove(1)
  quote(tariffs, 12_000, 40, 20)
  quote(tariffs, 12_001, 25_000, 150)
}
