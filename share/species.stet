// The imaginary mushrooms. Each seat is dealt one species, in four builds, so a mushroom's name
// says which others it was dealt among, wherever it has been sold since.
import ./terms { basket_size }

pub table Species | title: Str {
  foxcap          | "Foxcap"
  plumbell        | "Plumbell"
  mossgill        | "Mossgill"
  honeyhorn       | "Honeyhorn"
  rubydome        | "Rubydome"
  sootpuff        | "Sootpuff"
}

pub table Build | title: Str {
  tall          | "Tall"
  stout         | "Stout"
  crooked       | "Crooked"
  little        | "Little"
}

pub fn of(number: Int) -> Species { Species.all[number / basket_size] }
pub fn build_of(number: Int) -> Build { Build.all[number % basket_size] }
pub fn name_of(number: Int) -> Text { "{build_of(number).title} {of(number).title}" }

expect name_of(0) == "Tall Foxcap" and name_of(6) == "Crooked Plumbell"
expect name_of(terms.most_collectors * basket_size - 1) == "Little Sootpuff"
