// The form that opens a new race.
import router
import ../../share/courses { Course, Format, Pace }
import ../../src/lobby

pub view HostForm() {
  // allow(unchecked-edit): The checked options are suggestions, and not saved values.
  <form
    class="card"
    on.submit={
      code = await Server.lobby.host(form)
      router.push("/races/{code}")
    }
  >
    <h2>"Host a race"</h2>
    <fieldset>
      <legend>"Races"</legend>
      for format in Format.all {
        <Option
          title={format.title}
          detail={if format.is_cup() { "Most points wins" } else { "Furthest wins" }}
          name="format"
          value={format.name}
          checked={format is :one_race}
        />
      }
    </fieldset>
    <fieldset>
      <legend>"Course"</legend>
      for course in Course.all {
        <Option
          title={course.title}
          detail="{course.finish} steps"
          name="course"
          value={course.name}
          checked={course is :log}
        />
      }
    </fieldset>
    <fieldset>
      <legend>"Time for each choice"</legend>
      for pace in Pace.all {
        <Option
          title={pace.title}
          detail={pace.suits}
          name="pace"
          value={pace.name}
          checked={pace is :unhurried}
        />
      }
    </fieldset>
    <button class="primary">"Open the race"</button>
  </form>
}

view Option(title: Str, detail: Str, ...input) {
  <label>
    <input type="radio" aria-label={title} .../>
    <strong>{title}</strong>
    <small>{detail}</small>
  </label>
}
