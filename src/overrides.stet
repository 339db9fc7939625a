// The estimator's own prices, which take the place of the stand-ins for some of a job's tasks.
import json { Json }
import ./money { Price }
import ./work { TaskKey }

pub data Override is Json { task: TaskKey, price: Price }
pub data Overrides is Json { overrides: List<Override> }

pub const no_overrides = Overrides { overrides: [] }

pub fn Overrides.price_for(self, key: Str) -> Price? {
  claim (result is none) == not @overrides.any(each => each.task == key)
  claim if result is some(price) {
    @overrides.any(each => each.task == key and each.price == price)
  }

  @overrides.first_where(each => each.task == key)?.price
}
