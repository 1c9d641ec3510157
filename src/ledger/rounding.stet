// Undoes the rounding of a change of unit.
import printf

// Returns a number to 15 digits. Those give back the figure that was stated, in any unit, where a
// float's further digits would make 4.1MBq less than 4100000Bq.
internal fn figure(number: F64) -> Text { printf.format_double(number, 'g', 15) }

test figure {
  4.1 * 1e6         => "4100000"
  1.23456789012345  => "1.23456789012345"
  1.234567890123456 => "1.23456789012346"
  1e40              => "1e+40"
}
