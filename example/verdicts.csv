part,revision,finding
P1,1,supplier
P2,1,supplier
P3,1,carmaker
P4,1,supplier
P5,1,carmaker
P6,1,no_fault_found
P7,1,carmaker
P8,1,supplier
