// The players' dinosaur, which is a Therizinosaurus.
import /share/color { Color }

pub view Dinosaur(color: Color, ...svg) {
  <svg class="dinosaur color-{color}" viewBox="0 0 120 120" aria-hidden="true" ...>
    <path class="shade" d="M56 92h13l-1 19q0 4-4 4H50q-3-4 6-6z"/>
    <path class="shade" d="M52 11l7-9 1 8 8-4-3 8 8 1-8 6 6 5-10 1z"/>
    <path class="shade" d="M100 66l10-20 1 9 7-9-1 12 3-2-5 20z"/>
    <path class="hide" d="M82 64q20 8 33-9q1 32-25 41z"/>
    <path class="hide" d="M48 72q0-26-3-50l15-3q-1 28 20 38z"/>
    <ellipse class="hide" cx="69" cy="78" rx="26" ry="24"/>
    <path class="hide" d="M73 88h17q0 10-4 14l-1 10q0 4-4 4H67q-3-4 7-6z"/>
    <ellipse class="belly" cx="60" cy="83" rx="15" ry="16"/>
    <path class="beak" d="M37 11q-12 3-12 12q6 4 14 3z"/>
    <ellipse class="hide" cx="47" cy="18" rx="14" ry="10"/>
    <circle cx="44" cy="15" r="3.6" fill="white"/>
    <circle cx="43" cy="15" r="2" fill="#1d2318"/>
    <path class="smile" d="M27 21q9 3 17 1"/>
    <path class="talon" d="M39 56Q20 38 4 48q17-2 31 14z"/>
    <path class="talon" d="M38 59Q15 50 2 66q16-8 34-1z"/>
    <path class="talon" d="M38 62Q15 64 9 84q11-14 30-16z"/>
    <path class="arm" d="M68 65q-12 10-28-2"/>
  </svg>
}
