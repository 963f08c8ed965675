// The goods and the people that the excavators' notes speak of, in English.

pub table Goods | measure: Str {
  barley        | "sack"
  oil           | "jar"
  wool          | "bale"
  salt          | "cake"
  honey         | "pot"
}

pub fn Goods.counted(self, count: Int) -> Text {
  "{count.with_noun(@measure, "{@measure}s")} of {@name}"
}

pub table Person | home: Str {
  potter         | "yard"
  weaver         | "loft"
  priest         | "shrine"
  baker          | "kitchen"
  ferryman       | "boat"
}
