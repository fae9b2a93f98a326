// The networks, demands and valves that several modules' tests share.
import ./network { Opening, Valve }

pub const town: Str = embed "../example/town.net"

// The town's demands in the evening, in the order of its nodes.
pub const evening: List<F64> = [2.0, 12.0, 8.0, 6.0, 4.0]

// A wider valve takes less energy. The town is in its band at 30 L/s for up to 16%, at 35 L/s for
// up to 25%, at 40 L/s for up to 34%, and at 55 L/s from 26% on.
pub const hillside = """
  reservoir works 10
  reservoir hill 92
  node town 12 50 60
  pump lift works town 40 50 75
  valve feed hill town 100 8 5 80 5 20
  """

// At 20 L/s, the node needs the valve to be 58% open, and at 22 L/s, 64%.
pub const street = "reservoir r 50\nnode a 0 48 60\nvalve v r a 100 2 0 100 10 50\n"

pub fn plain_valve(
  min_opening: Opening = 0,
  max_opening: Opening = 100,
  hourly_step: Opening = 5,
  name: Str = "v",
) -> Valve {
  Valve { name, min_opening, max_opening, hourly_step }
}
