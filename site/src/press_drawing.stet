// Line drawings of the presses. Each closes on its book once it has been loaded.
import ./craft { Press }
import ./loads { Load, State }

pub view PressDrawing(press: Press, load: Load?) {
  <svg class="drawing {look_of(load?.state)}" viewBox="0 0 100 110" aria-hidden="true">
    match press {
      :lying => <LyingPress/>
      :nipping | :second_nipping => <NippingPress/>
      :standing => <StandingPress/>
    }
  </svg>
}

table look_of(state: State?) -> Literal {
  none                    => "holds-empty"
  some(:loading(_, _, _)) => "holds-loading"
  some(:drying(_))        => "holds-drying closed"
  some(:dry(_, _))        => "holds-dry closed"
}

// Seen from its end, on its tub. The book stands spine up between the cheeks.
view LyingPress() {
  <path d="M18 70h7l-3 37h-7zM73 70h7l3 37h-7zM23.4 90h51.2v5H23z"/>
  <g class="cheek">
    <rect x="3" y="48" width="78" height="6"/>
    <path class="thread" d="M4 51h70"/>
    <rect x="55" y="37" width="17" height="28" rx="1"/>
    <rect x="76" y="45" width="9" height="12" rx="2"/>
    <rect x="79" y="26" width="3" height="19" rx="1.5"/>
  </g>
  <rect x="24" y="37" width="17" height="28" rx="1"/>
  <rect x="10" y="65" width="80" height="5"/>
  <path class="book" d="M41 65V28q7-8 14 0v37z"/>
}

view NippingPress() {
  <g class="platen">
    <rect x="47" y="34" width="6" height="50"/>
    <path class="thread" d="M50 38v42"/>
    <rect x="22" y="31" width="56" height="3.5"/>
    <circle cx="20" cy="32.7" r="4.5"/>
    <circle cx="80" cy="32.7" r="4.5"/>
    <path d="M22 90v-4l22-5h12l22 5v4z"/>
  </g>
  <path d="M10 100V72q0-18 32-20v-3h16v3q32 2 32 20v28h-7V73q0-12-25-13H42q-25 1-25 13v27z"/>
  <rect x="5" y="100" width="90" height="7" rx="1"/>
  <path class="book" d="M72 90H31q-6 5 0 10h41z"/>
}

view StandingPress() {
  <g class="platen">
    <rect x="47" y="14" width="6" height="52"/>
    <path class="thread" d="M50 16v36"/>
    <rect x="33" y="53" width="34" height="5" rx="2.5"/>
    <path d="M23 72v-6h17l3-4h14l3 4h17v6z"/>
  </g>
  <path d="M15 14h7v84h-7zM78 14h7v84h-7zM26 88h48v5H26zM26 93h48v5H26z"/>
  <rect x="10" y="3" width="80" height="12" rx="1"/>
  <rect x="8" y="98" width="84" height="9" rx="1"/>
  <path class="book" d="M71 72H32q-5 4 0 8h39zM29 80h39q5 4 0 8H29z"/>
}
