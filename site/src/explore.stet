// The first lesson, in which both profiles can be dragged and nothing is hidden.
import ./chart { Chart, Handles }
import ./drawing { reach }
import ./fan
import ./profile { Profile }
import ./scene { Fan, Ground, Scene, Ship, Soundings, Water }
import ./sonar { Sea }
import ./swath { Swath }

var water = Profile([1520, 1506, 1478, 1468, 1464, 1462])
var assumed = Profile([1532, 1530, 1520, 1500, 1486, 1480])

live sea = Sea { water: @water }
live readings = sonar.ping(@sea, 0)
live pass = Swath(@readings, @assumed)

pub view Explore() {
  <div class="stage">
    <Chart real={some(@water)} assumed={@assumed}>
      <Handles profile={@water} source={:real} on.change={@water = value}/>
    </Chart>
    <Scene label="A ship's beams, and the soundings made from their echoes" half_width={reach}>
      <Water profile={@water} half_width={reach}/>
      <Fan tracks={fan.tracks(@readings, @water)}/>
      <Ground seabed={@sea.seabed} half_width={reach}/>
      <Soundings pass={@pass}/>
      view labels() { <Ship x={0} half_width={reach}/> }
    </Scene>
  </div>
}
