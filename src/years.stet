// Tells a year from the other numbers of an article or an entry.

pub fn is_year(number: Int?) -> Bool { number is some(year) and 1500 <= year <= 2100 }

// In an entry, a longer word such as "02019" is a page or an article's number.
pub fn spells_year(word: Str) -> Bool { word.size == 4 and is_year(word.to_int()) }

expect spells_year("2019") and not spells_year("02019") and not spells_year("1499")
