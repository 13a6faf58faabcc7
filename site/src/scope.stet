// A graph of what one role is playing.
import ./journey
import ./roles { Role }
import ./traces { past_count, sample_count, trace_of }

pub view Scope(role: Role) {
  live heights = trace_of(role, journey.picture.score)
  live points =
    List.filled_by(@heights.size, x => "{x},{(100.0 - 100.0 * @heights[x]).to_fixed(1)}")

  <svg
    viewBox="0 0 {sample_count} 100"
    preserveAspectRatio="none"
    role="img"
    aria-label="Graph of the {role.label}"
  >
    <polyline points={@points.join(" ")}/>
    if role != :tone { <line x1={past_count} x2={past_count} y1="0" y2="100"/> }
  </svg>
}
