# Gates Before Milking

An HTTP service that follows a dairy farm's lanes and open gates to see where each herd could wander,
and orders the gate changes for morning milking. It keeps its data in Postgres.
