// Small pieces that several panels use.
import ../rules/roads { Priority }

table tone_of(priority: Priority) -> Literal {
  :emergency => "danger"
  :arterial  => "warning"
  :collector => "primary"
  :local     => ""
}

pub view PriorityBadge(priority: Priority) {
  <span class="badge {tone_of(priority)}">{priority.label}</span>
}
