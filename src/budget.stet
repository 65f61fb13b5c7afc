// What the caller allows a plan.
import ./geometry { Side }
import ./tiling { TileSize }

pub data Budget { bytes: Int, threads: Side, tile: TileSize? }
