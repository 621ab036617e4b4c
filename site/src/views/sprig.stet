import ../rules/species { Form }

// A plant's outline, standing on the origin, and at most 40 units tall.
pub view Sprig(form: Form) {
  <path class="stems" d={stems(form)}/>
  <path class="leaves" d={leaves(form)}/>
}

table stems(form: Form) -> Str {
  :arrowleaf => "M0 0 Q0 -10 -3 -18 M0 0 Q2 -6 5 -10"
  :rush      => "M0 0 V-38 M0 0 Q-1 -16 -5 -29 M0 0 Q2 -12 5 -24"
  :sedge     => "M0 0 Q-1 -18 -8 -16 M0 0 Q-1 -20 -4 -24 M0 0 Q0 -20 3 -25 M0 0 Q2 -17 8 -14"
  :flower    => "M0 0 Q-1 -16 0 -27"
  :shrub     => "M0 0 Q1 -16 0 -30 M0 -9 L-4 -15 M0 -14 L4 -20 M0 -21 L-3 -25"
}

table leaves(form: Form) -> Str {
  :arrowleaf => "M-3 -18 l-4 4 q-1 -10 3 -15 q5 6 5 14 Z M5 -10 l-3 1 q1 -7 5 -10 q2 6 0 12 Z"
  :rush      => "M0 -24 c-2.4 0 -2.4 -10 0 -10 c2.4 0 2.4 10 0 10"
  :sedge     => "M3 -25 q0 -5 4 -6 q0 5 -4 6"
  :flower    => "M0 -27 q-5 -1 -4 -7 l2 2 l2 -3 l2 3 l2 -2 q1 6 -4 7 M0 -7 q-6 -2 -6 -9 q5 3 6 9 M0 -12 q5 -2 5 -8 q-4 2 -5 8"
  :shrub     => "M0 -30 q-4 -5 0 -9 q4 4 0 9 M-4 -15 q-5 -1 -4 -7 q5 2 4 7 M4 -20 q-1 -6 4 -7 q1 6 -4 7 M-3 -25 q-5 -2 -4 -7 q5 2 4 7"
}
