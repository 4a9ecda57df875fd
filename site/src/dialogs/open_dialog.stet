// Draws whichever dialog is open.
import ../navigation
import ../rules/roads { Junction }
import ../store
import ./driver_sheet { DriverSheet }
import ./junction_form { JunctionForm }
import ./retirement { Retirement }
import ./route_form { RouteForm }
import ./segment_form { SegmentForm, blank_segment }
import ./split_form { SplitForm }
import ./timing_form { TimingForm }
import ./truck_choice { TruckChoice }
import ./truck_form { TruckForm }

pub view OpenDialog() {
  open = navigation.dialog else return

  match open {
    :retirement(id) => <Retirement id={id}/>
    :route_form(id) => <RouteForm id={id}/>
    :truck_choice(id) => <TruckChoice id={id}/>
    :driver_sheet(id) => <DriverSheet route={store.book.routes[id]}/>
    :new_segment(from, to) => <SegmentForm
      id={none}
      initial={blank_segment(store.book.roads, from, to)}
    />
    :edit_segment(id) => <SegmentForm id={id} initial={store.book.roads.segments[id]}/>
    :split(id) => <SplitForm id={id} segment={store.book.roads.segments[id]}/>
    :new_junction(place) => <JunctionForm id={none} initial={Junction { name: "", place }}/>
    :edit_junction(id) => <JunctionForm id={id} initial={store.book.roads.junctions[id]}/>
    :truck_form(id) => <TruckForm id={id}/>
    :timing_form => <TimingForm/>
  }
}
