// Says why records or a plan were refused, for other tests to use.
import ./records { Invalid }

pub fn described(invalid: Invalid) -> List<Text> {
  invalid.problems.map(each => "{each.line}: {each.message}")
}

// Returns the problems that `read` fails with, or an empty list if it succeeds.
pub fn problems_in<T>(read: fn() -> T fails Invalid) -> List<Text> {
  _ = read() catch invalid { return described(invalid) }
  []
}
