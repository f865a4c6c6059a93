// Reads what's typed for the layers and the stripping. Each gives none for what isn't allowed.
import ./layers { Thickness }
import ./soils { StripDepth }
import ./survey { Hundredths }
import ./thousands
import ./weight { Density }

pub fn strip_depth(text: Str) -> StripDepth? { StripDepth.of(try hundredths(text)) }

pub fn density(text: Str) -> Density? { Density.of(try hundredths(text)) }

pub fn thickness(text: Str) -> Thickness? {
  Thickness.of(try (thousands.parse(text.trim(), ",") else text.trim().to_int()))
}

// The decimal mark may be a point or a comma.
fn hundredths(text: Str) -> Hundredths? { Hundredths.read(text.trim().replace(",", ".")) }

expect strip_depth(each("2.2", " 2,20 ")) == 2.2
expect strip_depth(each("", "2.205", "1,2.3", "-0.01", "10.01")) is none
expect ["1", "3,00", "0.99", "3.01"].map(density) == [1, 3, none, none]
expect ["10", "1000", " 1,000"].map(thickness) == [10, 1000, 1000]
expect thickness(each("", "9", "1001", "12.5", "12,5", "0,200")) is none
