// Which rainbow is being patched: the one after a storm, or one in a paint's practice.
import ./job { Job }
import ./numbering { RainbowNumber }
import ./round { PracticePaint, jobs_to_practice }
import ./storm { StormNumber, jobs_after, name_of }

// Each series is numbered by itself, and has a Logbook of its own.
pub type Series = storms | practice(PracticePaint)

pub data Rainbow { series: Series, number: RainbowNumber }

pub fn Rainbow.after_storm(number: StormNumber) -> Rainbow { Rainbow { series: :storms, number } }

pub fn Rainbow.title(self) -> Text {
  match @series {
    :storms => "{name_of(@number)}, No. {@number}"
    :practice(paint) => "{paint.label}, round {@number}"
  }
}

pub fn Rainbow.jobs(self) -> List<Job> {
  claim not result.is_empty()

  match @series {
    :storms => jobs_after(@number)
    :practice(paint) => jobs_to_practice(paint, @number)
  }
}
