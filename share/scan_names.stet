// Which frame a scan is for, going by its file's name. README.md has the rule.
import calls

const decimal_digits = ascii_set("0123456789")

data Number { digits: Text, is_a_rolls: Bool, is_in_brackets: Bool }

// Fails with what's wrong, if the name has no frame or is another roll's.
pub fn frame_named_in(file_name: Str, roll_number: Int) -> Int {
  numbers = numbers_in(file_name.lower_ascii())
  for number in numbers {
    if number.is_a_rolls and number.digits.to_int() != roll_number {
      fail calls.invalid("It's named for roll {number.digits}, and this is roll {roll_number}.")
    }
  }

  frame = numbers.last_where(number => not number.is_a_rolls)
    else fail calls.invalid("End its name with its frame number, as in roll{roll_number}-12.jpg.")
  if frame.is_in_brackets or numbers.last()?.is_in_brackets == true {
    fail calls.invalid(
      "Its last number is in brackets, so it may be a copy. End its name with its frame number."
    )
  }

  frame.digits.to_int() else fail calls.invalid("There's no frame {frame.digits}.")
}

fn numbers_in(name: Str) -> List<Number> {
  var numbers = List<Number>(), open_brackets = 0, at = 0
  while at < name.size {
    end = name.bytes.skip(at, decimal_digits)
    if end > at {
      numbers.push(Number {
        digits: name[at..end],
        is_a_rolls: ["roll", "roll ", "roll-", "roll_"].any(word => name[..at].ends_with(word)),
        is_in_brackets: open_brackets > 0 and name[end..].has(')'),
      })

      at = end
    } else {
      if name[at] == '(' { open_brackets += 1 }
      if name[at] == ')' and open_brackets > 0 { open_brackets -= 1 }
      at += 1
    }
  }

  numbers
}
