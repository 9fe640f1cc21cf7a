// The shop's regulars. Seen from above, they all look up, so that their blindfolds show.
import ../rules/fittings { Fitting }
import ../rules/steadiness { tiny_shift }

// Each haircut is a shape behind the head, and a fringe in front of it.
table Haircut | back: Str                             | fringe: Str {
  short       | ""                                    | "M-18 -2A18 18.5 0 0 1 18 -2Q14 -9 8 -11Q-6 -5 -14 -9z"
  bob         | "M-21 14Q-26 -22 0 -22Q26 -22 21 14z" | "M-18 -4A18.5 18.5 0 0 1 18 -4Q6 -6 0 -13Q-6 -6 -18 -4z"
  bun         | "M-8 -21a8 8 0 1 1 16 0v5h-16z"       | "M-18 -2A18 18.5 0 0 1 18 -2Q0 -19 -18 -2z"
  curls       | "M-18 9a8 8 0 0 1 -4 -14a9 9 0 0 1 8 -13a9 9 0 0 1 14 -4a9 9 0 0 1 14 4a9 9 0 0 1 8 13a8 8 0 0 1 -4 14z" | "M-17 -7A18.5 18.5 0 0 1 17 -7Q0 -14 -17 -7z"
}

pub table Person | title: Str | cut: Haircut | skin: Literal | hair: Literal | coat: Literal {
  ada            | "Ada"      | :bun         | "#f6d0b1"     | "#a8431f"     | "#2f7fc1"
  bo             | "Bo"       | :short       | "#eec49a"     | "#22202b"     | "#e2593f"
  cleo           | "Cleo"     | :curls       | "#a8704a"     | "#2b1b17"     | "#f0b429"
  dev            | "Dev"      | :short       | "#c68f62"     | "#1d1a21"     | "#8662d6"
  edie           | "Edie"     | :curls       | "#f8dac4"     | "#b9a3e3"     | "#d9468a"
  finn           | "Finn"     | :short       | "#f8d5bb"     | "#d9822b"     | "#178f8a"
  gia            | "Gia"      | :bob         | "#dca97d"     | "#52301c"     | "#e87b2d"
  hana           | "Hana"     | :bob         | "#f3d3ae"     | "#1c1b2a"     | "#d13d4f"
  ivo            | "Ivo"      | :short       | "#96603d"     | "#1a1412"     | "#4aa3e0"
  juno           | "Juno"     | :bun         | "#b67d53"     | "#30203a"     | "#22a699"
  kit            | "Kit"      | :bob         | "#f6d0b1"     | "#e0b23f"     | "#4c5fd5"
}

// There's a prime number of regulars, so stepping through them by any stride repeats nobody.
pub fn person_at(fitting: Fitting, index: Int) -> Person {
  Person.all[(Int(fitting) * 3 + index * (Int(fitting) + 1)) % Person.all.size]
}

pub type Pose = browsing | blindfolded | stone

pub view Figure(person: Person, pose: Pose) {
  <svg class="figure {pose.name}" viewBox="-36 -36 72 72" aria-hidden="true">
    if pose == :stone {
      <rect class="plinth" x="-31" y="-30" width="62" height="62" rx="7"/>
    }
    <g class="body">
      <ellipse class="coat" cy="12" rx="27" ry="16" fill={person.coat}/>
      <path d={person.cut.back} fill={person.hair}/>
      <circle class="head" r={tiny_shift} fill={person.skin}/>
      <path d={person.cut.fringe} fill={person.hair}/>
    </g>
    <Expression pose={pose}/>
  </svg>
}

view Expression(pose: Pose) {
  match pose {
    :browsing => {
      <path class="eyes" d="M-6.5 -1v2M6.5 -1v2"/>
      <path class="line" d="M-5 8q5 4 10 0"/>
    }
    :blindfolded => {
      <path class="blindfold" d="M-19 -6Q0 -9 19 -6V5Q0 3 -19 5zM18 -1l12 -9l1 8l-9 1l9 5l-5 6z"/>
      <path class="line" d="M-5 9q5 5 10 0"/>
    }
    :stone => {
      for x in [-7, 7] { <circle class="stare" cx={x} cy="-1" r="4"/> }
      <ellipse class="gasp" cy="10" rx="3" ry="4"/>
      <path class="line" d="M5 -19l-3 6l4 3M-24 16l6 1l2 6"/>
    }
  }
}
