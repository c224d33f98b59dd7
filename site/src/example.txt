# Each garment has a code, and accepts any one of the codes after it.

Member: Ada Okafor
Address: 14 Alder Row
Address: Portland, OR 97202
A1: Camel wool coat, M; accepts C1, I2
A2: Red silk scarf; accepts G1, D1

Member: Ben Lindqvist
Address: 802 Harbor Lane
Address: Duluth, MN 55802
B1: Brown leather boots, 9; accepts A1
B2: Gray felt hat; accepts H1, J1

Member: Carmen Ruiz
Address: 37 Mesa Verde Drive
Address: Tucson, AZ 85705
C1: Green linen dress, M; accepts B1, K2
C2: Mustard canvas tote; accepts M1

Member: Dev Patel
Address: 5 Foundry Street, Apt 3
Address: Newark, NJ 07105
D1: Denim jacket, L; accepts F1, L1
D2: Orange beanie; accepts H1

Member: Elif Kaya
Address: 219 Linden Avenue
Address: Dayton, OH 45403
E1: Plum pleated skirt, S; accepts D1
E2: White sneakers, 8; accepts C2, F2

Member: Farah Haddad
Address: 66 Orchard Court
Address: Dearborn, MI 48124
F1: Cream cable sweater, L; accepts E1, K1
F2: Pink blouse, S; accepts L2

Member: Gus Moreau
Address: 1140 Cypress Walk
Address: Lafayette, LA 70501
G1: Straw sun hat; accepts A2
G2: Olive cargo shorts, 32; accepts E2

Member: Hana Sato
Address: 9 Ferry Terrace
Address: Tacoma, WA 98402
H1: Teal satchel; accepts D2
H2: Black jeans, 28; accepts F2, E1

Member: Imani Brooks
Address: 480 Peach Hill Road
Address: Macon, GA 31201
I1: Yellow raincoat, M; accepts L1
I2: Lilac slip dress, S; accepts J1

Member: Jonas Weber
Address: 73 Brewery Lane
Address: Madison, WI 53703
J1: Navy cardigan, M; accepts I1
J2: Blue flannel shirt, L; accepts G2, D1

Member: Kit Nguyen
Address: 2 Signal Hill
Address: San Jose, CA 95112
K1: Rust corduroy trousers, 30; accepts J1
K2: Burgundy loafers, 7; accepts N1

Member: Lucia Rossi
Address: 158 Atwells Place
Address: Providence, RI 02903
L1: Coral sundress, M; accepts K1
L2: Sage hoodie, S; accepts H2

Member: Mo Diallo
Address: 31 Juniper Street
Address: Aurora, CO 80010
M1: Purple band tee, M; accepts J2

Member: Noor Aziz
Address: 640 Lakeview Close
Address: Buffalo, NY 14201
N1: Charcoal blazer, S; accepts A1
