// A machine in a list. The link covers the whole row of its table.

pub view MachineLink(id: Str, product: Str, serial: Str) {
  <div class="two-lines">
    <a class="row-link" href="/machines/{id}">{product}</a>
    <small class="serial">{serial}</small>
  </div>
}
