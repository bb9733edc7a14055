// Has the processor start to load what the next deliveries will need, which changes no result.
// Thousands of packets and voters outgrow the cache, and waiting for each would double the time.
import ./cluster { Cluster }
import ./network { Arrival, Network }

// How many arrivals ahead each load starts. A packet has to be read to find its recipient, so it's
// loaded first. The gap between the two gives that load time to finish.
const packet_lead = 14
const recipient_lead = 6

pub fn load_ahead(arrival: Arrival, network: Network, cluster: Cluster) {
  packets = cluster.wire.in_flight
  if network.follower(arrival, packet_lead) is some(ticket) { packets.prefetch(ticket) }
  if network.follower(arrival, recipient_lead) is some(ticket) {
    cluster.nodes.prefetch(packets.at(ticket).to)
  }
}
