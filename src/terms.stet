// The goods and the people that the excavators' notes speak of, in English.

pub table Goods | measure: Str {
  barley        | "sack"
  oil           | "jar"
  wool          | "bale"
  salt          | "cake"
  honey         | "pot"
}

pub type Person = potter | weaver | priest | baker | ferryman
