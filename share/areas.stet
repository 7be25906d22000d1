// The part of a laptop that a glitch affects.
pub table Area | label: Str {
  sleep        | "Sleep and wake"
  display      | "Display"
  network      | "Wi-Fi and Bluetooth"
  sound        | "Sound"
  input        | "Keyboard and trackpad"
  power        | "Battery and charging"
  other        | "Something else"
}
