// Counts the bits that a scheme stores, and those that full tables would.
import ./bits { width_for }
import ./label
import ./network { Network, Router }
import ./routing_table { Footprint }
import ./scheme { Scheme }

pub data Memory {
  all_tables: Footprint,
  largest_table: Int,
  cluster_entries: Int,
  largest_cluster: Int,
  label_bits: Int,
  all_full_tables: Int,
  largest_full_table: Int,
}

// The rival is as small as a table with an entry for every destination can be: an array of packed
// ports, with no header and no destinations' numbers.
pub fn full_table_bits(network: Network, router: Router) -> Int {
  (network.part_of(router).size() - 1) * width_for(network.links(router).size)
}

pub fn Memory.new(network: Network, scheme: Scheme) -> Memory {
  // The bits that are shown are the bits that are stored.
  claim result.all_tables.total() == scheme.tables.sum(table => table.bit_count())
  claim every table in scheme.tables { table.bit_count() <= result.largest_table }
  claim scheme.tables.is_empty()
    or any table in scheme.tables { table.bit_count() == result.largest_table }

  var all_tables = Footprint {}, largest_table = 0, cluster_entries = 0, largest_cluster = 0
  var all_full_tables = 0, largest_full_table = 0
  for done, table in scheme.tables {
    invariant all_tables.header + all_tables.cluster + all_tables.landmarks
      == scheme.tables[..done].sum(each => each.bit_count())
    invariant every i in 0..done { scheme.tables[i].bit_count() <= largest_table }
    invariant if done == 0 {
      largest_table == 0
    } else {
      any i in 0..done { scheme.tables[i].bit_count() == largest_table }
    }

    header = table.header()
    footprint = header.footprint()
    all_tables.header += footprint.header
    all_tables.cluster += footprint.cluster
    all_tables.landmarks += footprint.landmarks
    largest_table = max(largest_table, table.bit_count())
    cluster_entries += header.cluster_size
    largest_cluster = max(largest_cluster, header.cluster_size)

    full_table = full_table_bits(network, header.router)
    all_full_tables += full_table
    largest_full_table = max(largest_full_table, full_table)
  }

  Memory {
    all_tables,
    largest_table,
    cluster_entries,
    largest_cluster,
    label_bits: label.bits_needed(scheme.labels),
    all_full_tables,
    largest_full_table,
  }
}
