// How grades and statuses are drawn. Each grade has a shape too, for those who can't tell its
// color.
import icons { Icon }
import ../../src/reports { Status }
import ../../src/standing { Grade }

pub fn grade_title(grade: Grade?) -> Str { grade?.title else "Ungraded" }

pub view GradeIcon(grade: Grade?) {
  match grade {
    some(:green) => <Icon name={icons.star} class="grade-icon green"/>
    some(:amber) => <Icon name={icons.circle} class="grade-icon amber"/>
    some(:red) => <Icon name={icons.square} class="grade-icon red"/>
    none => <Icon name={icons.circle_dashed} class="grade-icon"/>
  }
}

pub view GradeLabel(grade: Grade?) {
  <span class="grade"><GradeIcon grade={grade}/>{grade_title(grade)}</span>
}

// A grade's icon, which names its criterion when it's pointed at.
pub view GradeMark(criterion: Str, grade: Grade?) {
  live meaning = "{criterion}: {grade_title(grade)}"

  <span class="grade" role="img" aria-label={@meaning} data-tip={@meaning}>
    <GradeIcon grade={grade}/>
  </span>
}

pub view StatusBadge(status: Status) {
  <span class="badge" class.primary={status is :averaged} class.danger={status is :red}>
    {status.title}
  </span>
}
