// Each program runs with Ints as its items, and with items that own memory.

pub trait Numbered {
  of_number(n: Int) -> Self
  number(self) -> Int
}

pub data Title { text: Text }

pub Int is Numbered {
  fn of_number(n: Int) -> Int { n }
  fn number(self) -> Int { self }
}

pub Title is Numbered {
  fn of_number(n: Int) -> Title { Title { text: "The track whose number is {n}" } }
  fn number(self) -> Int {
    @text.words().last()?.to_int() else panic("the title was damaged")
  }
}
