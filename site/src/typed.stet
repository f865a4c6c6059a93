// Reads what's typed for the layers and the stripping. Each gives none for what isn't allowed.
import ./soils { StripDepth }
import ./survey { Hundredths }

pub fn strip_depth(text: Str) -> StripDepth? { StripDepth.of(try hundredths(text)) }

// The decimal mark may be a point or a comma.
fn hundredths(text: Str) -> Hundredths? { Hundredths.read(text.trim().replace(",", ".")) }

expect strip_depth(each("2.2", " 2,20 ")) == 2.2
expect strip_depth(each("", "2.205", "1,2.3", "-0.01", "10.01")) is none
