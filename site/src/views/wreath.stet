// Draws the family as baubles round a wreath, with a ribbon from each giver to their recipient.
import ../rules/draws { PersonId }
import ../rules/family { Family }
import ./colors { color_in }
import ./wreath_shape

pub type RibbonKind = by_hand | drawn | possible | scarce
pub data Ribbon { giver: PersonId, recipient: PersonId, kind: RibbonKind }

const sprig_count = 60
const max_label_length = 11

// With more people than this, level names would run into each other, so they fan out instead.
const max_level_labels = 12

pub view Wreath(
  family: Family,
  ribbons: [Ribbon],
  marked: [PersonId] = [],
  is_sealed: Bool = false,
) {
  live people = family.in_order(family.participants())

  fn angle_of(person: PersonId) -> F64 {
    wreath_shape.angle(@people.find(person) else 0, @people.size)
  }

  <svg class="wreath" viewBox="-355 -340 710 680" role="img" aria-label="The family round a wreath">
    for sprig in 0..sprig_count {
      <g
        transform="rotate({wreath_shape.angle(sprig, sprig_count)}) translate({wreath_shape.radius} 0)"
        class="sprig shade-{sprig % 3}"
      >
        <path d="M0 0Q22 4 24 30Q2 24 0 0M0 6Q-20 10 -20 34Q0 28 0 6M0 -8Q11 10 1 30Q-9 10 0 -8"/>
      </g>
    }
    <g>
      for ribbon in ribbons key "{ribbon.giver} {ribbon.recipient} {ribbon.kind.name}" {
        <g class="ribbon {ribbon.kind.name}">
          <title>"{family.name(ribbon.giver)} → {family.name(ribbon.recipient)}"</title>
          <path
            class="band"
            d={wreath_shape.ribbon(angle_of(ribbon.giver), angle_of(ribbon.recipient))}
          />
          <path
            class="tip"
            d="M-3 -5.5L9 0L-3 5.5Z"
            transform="rotate({angle_of(ribbon.recipient)}) translate({wreath_shape.ribbon_radius} 0)"
          />
        </g>
      }
    </g>
    <g>
      for person in @people {
        <g class="bauble color-{color_in(family, person)}" class.marked={marked.has(person)}>
          <Bauble name={family.name(person)} angle={angle_of(person)} among={@people.size}/>
        </g>
      }
    </g>
    if is_sealed {
      <image class="parcel" href="/icon.svg" x="-48" y="-52" width="96" height="96"/>
    }
  </svg>
}

view Bauble(name: Str, angle: F64, among: Int) {
  size = wreath_shape.bauble_size(among)
  (x, y) = wreath_shape.point(angle, wreath_shape.radius)

  <circle cx={x} cy={y} r={size}/>
  <circle class="shine" cx={x - size / 3.0} cy={y - size / 3.0} r={size / 4.0}/>

  is_level = among <= max_level_labels
  (label_x, label_y) = wreath_shape.point(angle, wreath_shape.label_radius)
  turn = if is_level { 0.0 } else if x < 0.0 { angle + 180.0 } else { angle }

  <text
    transform="translate({label_x} {label_y}) rotate({turn})"
    font-size={min(size * 1.45, 19.0)}
    text-anchor={
      if is_level and x.abs() < 1.0 { "middle" } else if x < 0.0 { "end" } else { "start" }
    }
  >
    {shortened(name)}
  </text>
}

fn shortened(name: Str) -> Text {
  if name.char_count() <= max_label_length {
    name
  } else {
    "{name.first_chars(max_label_length - 1)}…"
  }
}
