// Finds the lines that lead to an answer or a mistake, by the names in their formulas.
import ./exercise { Quantity }

// Marks these variables and all that lead to them. `first` is the first quantity's position.
pub fn needs_of(targets: [Size], quantities: [Quantity], first: Size) -> List<Bool> {
  claim result.size == first + quantities.size and are_marked(targets, result)

  // Whatever a marked line names is marked too, and nothing else is.
  claim every index, quantity in quantities {
    if result[first + index] { are_marked(quantity.formula.variables(), result) }
  }

  claim every position, is_marked in result {
    if is_marked {
      targets.has(position) or is_named(position, quantities, first, result)
    }
  }

  var needs = List.filled(first + quantities.size, false)
  mark(edit needs, targets, first + quantities.size)
  for index in reverse 0..quantities.size {
    if needs[first + index] {
      mark(edit needs, quantities[index].formula.variables(), first + index)
    }
  }

  needs
}

fn mark(edit needs: List<Bool>, named: [Size], line: Size) {
  claim needs.size == old needs.size
    and every position in named { position < min(line, needs.size) }
  claim every position, is_marked in needs {
    is_marked == ((old needs)[position] or named.has(position))
  }

  for position in named {
    if position >= line { panic("a formula names only what's above it") }
    needs[position] = true
  }
}

spec fn are_marked(positions: [Size], marks: [Bool]) -> Bool {
  every position in positions { position < marks.size and marks[position] }
}

spec fn is_named(position: Size, quantities: [Quantity], first: Size, marks: [Bool]) -> Bool {
  any index, quantity in quantities {
    first + index < marks.size
      and marks[first + index]
      and quantity.formula.variables().has(position)
  }
}
