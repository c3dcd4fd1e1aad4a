# `enqueue` is safe, since the timer masks interrupts around it. `log` isn't.
handler timer priority 1 {
  mask
  call enqueue
  unmask
  call sample
}

handler uart priority 2 {
  call enqueue
  call log
}

function sample {
  call log
}
function log { }
function enqueue { }
