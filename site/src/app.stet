import ./art/scenery { Bridge, Valley }
import ./art/spinner { Spinner }
import ./art/troll { Troll }
import ./art/wagon { Donkey, Wagon }
import ./rules/day

view Page() {
  <main>
    <h1>"The Troll's Opening Number"</h1>
    <svg viewBox="0 0 1000 520" role="img" aria-label="A cart on a toll bridge">
      <Valley/>
      <Bridge/>
      <g transform="translate(26 112)">
        <Wagon turn={0} load={day.deal(1).cart(0).load} is_open={true}/>
        <Donkey/>
      </g>
      <g transform="translate(684 250)"><Spinner degrees={0}/></g>
      <g transform="translate(884 412)"><Troll mood={:calm}/></g>
    </svg>
  </main>
}
