// Why the digits that are typed give exactly the steps that are stored.
part of fields

// A decimal is a whole number of steps just if it has only zeros past the scale's last place. That
// number is then its digits, cut or padded to that place.
proof fn padding_is_exact(whole: [u8], fraction: [u8], scale: Scale) {
  require are_digits(whole + fraction)

  spec kept = fraction[..min(fraction.size, scale.places)]
  spec dropped = fraction[kept.size..]
  spec zeros = repeated_byte('0', scale.places - kept.size)
  spec padded = "0" + whole + kept + zeros
  claim every steps: Int {
    (value_of_digits(whole + fraction, 10) * scale.steps_per_unit == steps * pow10(fraction.size))
      == (steps == value_of_digits(padded, 10) and every byte in dropped { byte == '0' })
  }

  spec number = value_of_digits(whole + kept, 10)
  digits_join("0", whole + kept)
  prove scale.steps_per_unit == pow10(scale.places)

  // What's dropped is worth less than a step, so it has to be zero.
  if fraction.size > scale.places {
    spec rest = value_of_digits(dropped, 10)
    spec shift = pow10(dropped.size)
    digits_join(whole + kept, dropped)
    digits_range(dropped)
    powers_join(kept.size, dropped.size)
    prove every steps: Int {
      ((number * shift + rest) * scale.steps_per_unit == steps * (scale.steps_per_unit * shift))
        == (steps == number and rest == 0)
    }
  }
}

proof fn powers_join(first: Int, second: Int) {
  require first >= 0, second >= 0
  claim pow10(first + second) == pow10(first) * pow10(second)
}

proof fn digits_join(first: [u8], second: [u8]) {
  claim value_of_digits(first + second, 10)
    == value_of_digits(first, 10) * pow10(second.size) + value_of_digits(second, 10)
}

proof fn digits_range(digits: [u8]) {
  require every byte in digits { '0' <= byte <= '9' }
  claim value_of_digits(digits, 10) < pow10(digits.size)
  claim (value_of_digits(digits, 10) == 0) == every byte in digits { byte == '0' }
}

proof fn shown_is_exact(field: Field, steps: Int) {
  spec places = field.scale.places
  spec text = fixed_point_text(steps, places)
  claim field.spells(text.trim(), steps)

  spec size = max(steps, -steps)
  spec unsigned = fixed_point_text(size, places)
  size_is_exact(field.scale, size)
  prove text == if steps < 0 { "-" + unsigned } else { unsigned }
  prove every byte in text { '-' <= byte <= '9' }
  prove text.trim() == text
}

proof fn size_is_exact(scale: Scale, size: Int) {
  require size >= 0

  spec text = fixed_point_text(size, scale.places)
  claim spells_decimal(text, scale, size)
  claim text.size > 0 and every byte in text { byte == '.' or '0' <= byte <= '9' }

  prove scale.steps_per_unit == pow10(scale.places) and 0 <= scale.places <= 2 by { cases scale }
  spec whole = size / scale.steps_per_unit
  spec rest = size % scale.steps_per_unit
  decimal_back(whole)
  if scale.places > 0 {
    spec whole_digits = signed_decimal(whole)
    spec fraction = zero_padded(rest, scale.places)
    prove 0 <= rest < 100
    number_reads_back(rest, scale.places)
    prove fraction.size == scale.places
    prove value_of_digits(fraction, 10) == rest
    prove text == whole_digits + "." + fraction
    prove text.cut('.') is (before, some(after)) and before == whole_digits and after == fraction
    digits_join(whole_digits, fraction)
  }
}
