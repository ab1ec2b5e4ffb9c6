// Paper that falls over the board once, when the last box is delivered.

pub view Confetti() {
  for piece in 0..64 {
    // Multiplying by these odd numbers scatters the pieces well enough, with nothing random.
    <rect
      class="confetti robot-{piece % 8}"
      x={piece * 397 % 1100}
      y="-80"
      width="22"
      height="13"
      rx="3"
      style.animation-delay="{piece * 137 % 1100}ms"
    />
  }
}
