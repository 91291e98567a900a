// Where a container is during its trip, for claims. Like terms.stet, none of this is built, and
// none of it may call the code that it judges.
import ./voyage { Container, Stay }

pub spec fn stays_of(containers: [Container]) -> [Stay] {
  containers.map(container => {
    Container { id, length, bay, row, tier, kg, is_reefer, cargo, load, discharge } = container
    Stay { id, length, bay, row, tier, kg, is_reefer, cargo, load, discharge }
  })
}
