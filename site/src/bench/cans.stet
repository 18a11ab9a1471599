// The cans that are left on the truck, each with its count of scoops.
import icons { Icon }
import ../game
import ../rules/mixing { can_color, scoops_of }
import ../rules/pigments { Pigment, Strength }
import ../rules/shift { bucket_size }

pub view Cans() {
  <ul class="cans" aria-label="Cans on the truck">
    for pigment in game.shift.job().cans {
      <Can pigment={pigment}/>
    }
  </ul>
}

view Can(pigment: Pigment) {
  live scoops = scoops_of(game.shift.bucket, pigment)
  live is_full = game.shift.bucket.size == bucket_size

  <li>
    <button
      class="plain can"
      aria-label="Pour {pigment.label}"
      aria-describedby="strength-{pigment.name}"
      aria-disabled={@is_full or not game.can_pour}
      on.click={game.pour(pigment)}
    >
      <Tin pigment={pigment}/>
      <span class="name">{pigment.label}</span>
      <small id="strength-{pigment.name}">{pigment.strength.name}</small>
    </button>
    <div class="counter" class.unused={@scoops == 0}>
      <button
        class="ghost icon small"
        aria-label="Take back {pigment.label}"
        aria-disabled={@scoops == 0 or not game.can_pour}
        on.click={game.take_back(pigment)}
      >
        <Icon name={icons.minus}/>
      </button>
      <output aria-label="Scoops of {pigment.label}">{@scoops}</output>
      // The can itself is this button's twin, for a keyboard or a screen reader.
      <button
        class="ghost icon small"
        tabindex="-1"
        aria-hidden="true"
        aria-label="Add {pigment.label}"
        on.click={game.pour(pigment)}
      >
        <Icon name={icons.plus}/>
      </button>
    </div>
  </li>
}

// The label has a dot for each step of strength.
view Tin(pigment: Pigment) {
  live paint = can_color(pigment)

  <svg viewBox="0 0 100 96" aria-hidden="true">
    <ellipse cx="50" cy="85" rx="45" ry="10" fill="#000" opacity="0.1"/>
    <path d="M12 18v62a38 11 0 0 0 76 0V18z" fill="#c6cbd3"/>
    <path d="M12 42a38 11 0 0 0 76 0v32a38 11 0 0 1-76 0z" style.fill="{@paint}"/>
    <path d="M76 18h12v62q0 5-12 8z" fill="#000" opacity="0.09"/>
    <ellipse cx="50" cy="18" rx="39" ry="13" fill="#e6e9ee" stroke="#9aa1ad"/>
    <ellipse cx="50" cy="18" rx="34" ry="10" style.fill="{@paint}"/>
    <path d="M24 23v17a3.5 3.5 0 0 0 7 0v-4a3 3 0 0 1 6 0a3 3 0 0 0 6 0V24z" style.fill="{@paint}"/>
    <rect x="27" y="61" width="46" height="15" rx="7.5" fill="#fffdf8"/>
    for step in Strength.all {
      <circle
        cx={36.5 + 9.0 * F64(Int(step))}
        cy="68.5"
        r="3"
        fill={if Int(step) <= Int(pigment.strength) { "#252b42" } else { "#d9d6cf" }}
      />
    }
  </svg>
}
