// Says which of a saved project's pictures don't count, on any platform.
import ../rules/setup { Setup }
import ../workspace

pub view UnusablePictures() {
  live found = describe_all(workspace.setup)

  if not @found.is_empty() {
    <div class="alert warning unusable" role="status">
      <p>
        "These no longer count as pictures. Each is or holds a variable, and a line's variables have to survive exactly."
      </p>
      <ul>
        for at, picture in @found key at { <li>{picture}</li> }
      </ul>
    </div>
  }
}

fn describe_all(setup: Setup) -> List<Text> {
  var found = List<Text>()
  for platform in [setup.source] + setup.targets {
    for control in platform.controls {
      if control.forms.get(:picture) is some(text) and control.usable_form(:picture) is none {
        found.push("{text}, for „{control.name()}” on {platform.name}")
      }
    }
  }

  found
}
