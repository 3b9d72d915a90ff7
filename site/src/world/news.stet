// Flying again has just left some kites home, which the advice says for a while.
import ../rules/wobble { StepMs }

const news_ms = 4000

pub data News { kites_left_home: Int, age_ms: Int = 0 }

// The same news `ms` later, unless it's stale by then.
pub fn News.after(self, ms: StepMs) -> News? {
  if @age_ms + ms < news_ms { News { ..self, age_ms: @age_ms + ms } } else { none }
}
