// Small pieces that several panels use.
import icons { Icon }
import ../navigation
import ../rules/roads { Priority }

table tone_of(priority: Priority) -> Literal {
  :emergency => "danger"
  :arterial  => "warning"
  :collector => "primary"
  :local     => ""
}

pub view PriorityBadge(priority: Priority) {
  <span class="badge {tone_of(priority)}">{priority.label}</span>
}

pub view IconButton(label: Str, icon: icons.Drawing, ...button) {
  <button type="button" class="ghost icon" aria-label={label} data-tip={label} ...>
    <Icon name={icon}/>
  </button>
}

pub view Heading(title: Str, subtitle: Str, has_back: Bool = false, children: view()) {
  <header class="panel-heading">
    if has_back {
      <IconButton label="Back" icon={icons.arrow_left} on.click={navigation.go_back()}/>
    }
    <div><h2>{title}</h2><p class="muted">{subtitle}</p></div>
    children()
  </header>
}
