// The town's families, all of whom are invented.
import ../rules/grid
import ../rules/town { Child, Family }
import ./streets

// House numbers start at 100 on 1st Avenue, and go up by 100 a block.
fn family(name: Str, number: Int, street: Str, children: [(Str, Int)]) -> Family {
  row = streets.street_names.find(street) else panic("there's no such street")
  Family {
    name,
    address: "{number} {street} St",
    door: grid.spot((number - 100) * grid.lots_per_block / 100, row * grid.lots_per_block),
    children: children.map(child => Child { name: child.0, grade: child.1 }),
  }
}

pub const families: List<Family> = [
  family("Abbott", 1071, "Hazel", [("Arlo", 0)]),
  family("Adeyemi", 559, "Birch", [("Max", 0)]),
  family("Alvarez", 853, "Fir", [("Cora", 2)]),
  family("Baptiste", 145, "Cedar", [("Rafi", 4), ("Hope", 3)]),
  family("Becker", 431, "Birch", [("Wes", 3), ("Sam", 1)]),
  family("Bianchi", 157, "Birch", [("Uma", 3)]),
  family("Brooks", 495, "Alder", [("June", 3)]),
  family("Castillo", 791, "Ginkgo", [("Ian", 4), ("Finn", 2)]),
  family("Chen", 287, "Hazel", [("Noah", 3)]),
  family("Cohen", 1087, "Alder", [("Kira", 1)]),
  family("Dang", 271, "Elm", [("Ana", 5), ("Hana", 1)]),
  family("Delgado", 1083, "Cedar", [("Zane", 3), ("Nico", 0)]),
  family("Dubois", 141, "Elm", [("Amir", 1)]),
  family("Eriksen", 448, "Dogwood", [("Esme", 4), ("Tia", 3)]),
  family("Farouk", 287, "Cedar", [("Hugo", 5), ("Milo", 3), ("Pia", 0)]),
  family("Fischer", 127, "Alder", [("Gia", 2), ("Jae", 0)]),
  family("Flores", 255, "Dogwood", [("Oren", 2), ("Xavi", 0)]),
  family("Gallagher", 936, "Cedar", [("Cal", 5), ("Paz", 2)]),
  family("Gupta", 985, "Birch", [("Bram", 0)]),
  family("Haddad", 283, "Alder", [("Lila", 4)]),
  family("Hansen", 928, "Elm", [("Owen", 5), ("Ines", 4)]),
  family("Ibarra", 256, "Ginkgo", [("Isla", 3)]),
  family("Ito", 1080, "Ivy", [("Omar", 2), ("Nell", 1)]),
  family("Jackson", 766, "Cedar", [("Eli", 3)]),
  family("Joshi", 1077, "Ginkgo", [("Lena", 5), ("Kai", 3)]),
  family("Kaplan", 789, "Alder", [("Marco", 1)]),
  family("Kim", 228, "Ivy", [("Yusuf", 4), ("Bea", 0)]),
  family("Kowalski", 1083, "Elm", [("Reid", 4)]),
  family("Lopez", 740, "Hazel", [("Zara", 2)]),
  family("Mbeki", 925, "Alder", [("Ruby", 5), ("Dina", 3)]),
  family("McBride", 1038, "Fir", [("Imani", 4), ("Asha", 3), ("Mae", 0)]),
  family("Medina", 133, "Ginkgo", [("Gabe", 1)]),
  family("Moreau", 455, "Cedar", [("Luz", 4)]),
  family("Nakamura", 646, "Cedar", [("Zoe", 3), ("Willa", 2)]),
  family("Nguyen", 780, "Birch", [("Cleo", 3), ("Opal", 2)]),
  family("Novak", 430, "Hazel", [("Emil", 4)]),
  family("Okafor", 572, "Hazel", [("Otis", 5), ("Freya", 1)]),
  family("Olsen", 826, "Dogwood", [("Dev", 5), ("Cruz", 1)]),
  family("Ortiz", 934, "Ivy", [("Vera", 3), ("Tess", 1)]),
  family("Park", 434, "Fir", [("Nia", 4), ("Mina", 0)]),
  family("Patel", 1038, "Dogwood", [("Theo", 0)]),
  family("Petrov", 178, "Fir", [("Abel", 2), ("Yara", 0)]),
  family("Quinn", 792, "Ivy", [("Enzo", 0)]),
  family("Rahman", 477, "Ginkgo", [("Sana", 5), ("Alma", 3)]),
  family("Rossi", 631, "Alder", [("Ben", 3), ("Dara", 1)]),
  family("Shah", 652, "Ginkgo", [("Eva", 0)]),
  family("Sullivan", 556, "Dogwood", [("Gus", 3)]),
  family("Tanaka", 850, "Hazel", [("Luca", 4), ("Iris", 2)]),
  family("Torres", 937, "Ginkgo", [("Seth", 3)]),
  family("Usman", 777, "Elm", [("Kofi", 0)]),
  family("Vargas", 473, "Ivy", [("Rosa", 3)]),
  family("Walker", 681, "Birch", [("Faye", 4), ("Ida", 1)]),
  family("Whitaker", 642, "Ivy", [("Ezra", 4), ("Joel", 3)]),
  family("Yang", 162, "Dogwood", [("Leah", 0)]),
  family("Young", 465, "Elm", [("Maya", 4)]),
  family("Zielinski", 171, "Hazel", [("Ada", 5), ("Jonah", 1)]),
]

// The page tells families apart by name, and draws one home on each lot.
expect Set.of(families.map(it => it.name)).size == families.size
expect Set.of(families.map(it => it.door)).size == families.size
expect families.all(it => not streets.crossings.any(crossing => crossing.spot == it.door))
