// One table, and all that can be seen and heard of the people at it.
import ../art/dishes { DishPicture, WishPicture }
import ../art/ingredients { Portion }
import ../art/people { Person, mood_of }
import ../rules/clock { Minute }
import ../rules/diner { Diner, cooking_minutes }
import ../rules/hints { Remark }
import ../rules/ranking { Wish }

const width = 270
const seat_spacing = 78

// The ring round a thought is full until this long before the order, and turns red near the end.
const countdown_minutes = 15
const imminent_minutes = 3

pub view DiningTable(party: List<Diner>, now: Minute, ...div) {
  <div class="dining-table" ...>
    <svg class="scene" viewBox="0 0 {width} 178">
      <ellipse cx="135" cy="168" rx="112" ry="9" fill="#0002"/>
      if party.is_empty() {
        for seat in 0..2 { <Chair x={seat_x(seat, 2)}/> }
      }
      for diner in party key diner.guest.name {
        <Chair x={seat_x(diner.seat, party.size)}/>
        <Sitter diner={diner} now={now} party_size={party.size}/>
      }
      <Tablecloth is_for_regulars={party.any(diner => diner.guest.is_regular())}/>
      if party.is_empty() { <Candle/> }
      for diner in party key diner.guest.name {
        <Place diner={diner} now={now} x={seat_x(diner.seat, party.size)}/>
      }
    </svg>
    for diner in party key diner.guest.name {
      remark = hints.remark(diner, party.size, now) else continue
      <Speech diner={diner} remark={remark} x={seat_x(diner.seat, party.size)}/>
    }
  </div>
}

fn seat_x(seat: Int, party_size: Int) -> Int {
  (width + (2 * seat + 1 - party_size) * seat_spacing) / 2
}

view Sitter(diner: Diner, now: Minute, party_size: Int) {
  is_talking = hints.remark(diner, party_size, now) is not none and diner.sent_back.is_empty()

  <g transform="translate({seat_x(diner.seat, party_size)} 76)">
    <g class="sitter" class.leaving={diner.stage is :left(_)}>
      <Person seed={diner.guest.seed} mood={if is_talking { :talking } else { mood_of(diner) }}/>
      if diner.guest.is_regular() { <Rosette/> }
    </g>
  </g>
}

view Speech(diner: Diner, remark: Remark, x: Int) {
  words = remark.worded(diner.guest.seed)

  <p class="speech" style.--speaker="{x * 100 / width}%">
    <span class="sr-only">"{diner.guest.name}: "</span>
    {words.before}<b>{words.subject}</b>{words.after}
  </p>
}

view Place(diner: Diner, now: Minute, x: Int) {
  <g
    transform="translate({x} 0)"
    data-diner={diner.guest.name}
    class.regular={diner.guest.is_regular()}
  >
    <text class="name" y="152">{diner.guest.name}</text>
    match diner.stage {
      :choosing(until) => {
        <Thought wish={hints.glance(diner, now)} minutes_left={until - now}/>
        if hints.overheard(diner, now) is some(remark) { <Reminder remark={remark}/> }
        if not diner.sent_back.is_empty() { <text class="outcome bad" y="104">"Sent back!"</text> }
      }
      :ordered(choice, at) => {
        <text class="outcome" class.best={diner.verdict() == :favorite} y="40">
          "+€{diner.bill() + diner.tip()}"
        </text>
        <g class="plate" class.cooking={now < at + cooking_minutes}>
          <DishPicture dish={choice.dish} x="-22" y="93" width="44" height="44"/>
        </g>
      }
      :left(_) => <text class="outcome bad" y="40">"Walks out!"</text>
    }
  </g>
}

view Thought(wish: Wish?, minutes_left: Int) {
  <g
    class="thought"
    class.imminent={minutes_left <= imminent_minutes}
    role="group"
    aria-label="Orders in {minutes_left.with_noun("minute", "minutes")}"
  >
    <path d="M-21 48h0M-23 57h0" stroke="#fff" stroke-width="6" stroke-linecap="round"/>
    <circle cy="26" r="23" fill="#fff"/>
    <circle
      class="countdown"
      r="23"
      transform="translate(0 26) rotate(-90)"
      pathLength={countdown_minutes}
      stroke-dasharray="{min(minutes_left, countdown_minutes)} {countdown_minutes}"
    />
    if wish is some(seen) {
      <WishPicture wish={seen} x="-17" y="8" width="34" height="34"/>
    }
  </g>
}

// A card on the table keeps what they said they love, so that the player needn't remember it.
view Reminder(remark: Remark) {
  <g class="reminder" role="img" aria-label="Loves {remark.subject()}">
    <rect x="-26" y="107" width="52" height="28" rx="7" fill="#22302c"/>
    <path d="M-15 127c-13-8-4-16 0-9 4-7 13 1 0 9z" fill="#ff7d8a"/>
    match remark {
      :loves(wish) => <WishPicture wish={wish} x="-5" y="107" width="27" height="27"/>
      :craves(ingredient) => {
        <Portion ingredient={ingredient} x="-6" y="111" width="20" height="20"/>
        <text x="19" y="126" fill="#fff" font-size="13">"?"</text>
      }
      else => {}
    }
  </g>
}

view Rosette() {
  <g role="img" aria-label="A regular" transform="translate(21 17)">
    <path d="M-5 2l-3 13 8-4 8 4-3-13z" fill="#c9383b"/>
    <circle r="7" fill="#f7cf6b" stroke="#7a5210" stroke-width="1.5"/>
  </g>
}

view Chair(x: Int) {
  <path
    d="M{x - 27} 125V104c0-26 54-26 54 0v21M{x - 13} 125v-18c0-14 26-14 26 0v18"
    fill="none"
    stroke="#6e441f"
    stroke-width="4"
  />
}

view Tablecloth(is_for_regulars: Bool) {
  <path d="M60 155l-5 16M210 155l5 16" stroke="#3a2a22" stroke-width="6" stroke-linecap="round"/>
  <path
    d="M14 124l-3 31c50 14 198 14 248 0l-3-31z"
    fill={if is_for_regulars { "#f7cf6b" } else { "#f1e8d8" }}
  />
  <path d="M11.5 154c50 14 197 14 247 0" fill="none" stroke="#c9383b" stroke-width="5"/>
  <ellipse cx="135" cy="124" rx="121" ry="15" fill="#fffdf8"/>
}

view Candle() {
  <circle cx="135" cy="78" r="17" fill="#fff3b066"/>
  <path d="M135 70c7 9 3 13 0 13s-7-4 0-13z" fill="#ffab2e"/>
  <path d="M132 84h6v12h-6z" fill="#fffdf8"/>
  <path d="M131 95h8v8l5 6v17q-9 3-18 0v-17l5-6z" fill="#2c6e49"/>
}
