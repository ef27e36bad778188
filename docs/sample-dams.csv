name,county,inches,downstream,phone
Hemlock Reservoir,Tamarack,3,Slate Quarry Pond,802-555-0114
Slate Quarry Pond,Tamarack,5,Whitcomb Mill,802-555-0127
Beaver Meadow,Tamarack,2.5,Foundry Pond,802-555-0131
Camp Winona Lake,Orrin,2,Foundry Pond,802-555-0148
Foundry Pond,Orrin,3,Whitcomb Mill,802-555-0152
Whitcomb Mill,Orrin,3,Eastbridge Waterworks,802-555-0166
Cold Spring Hatchery,Larch,2,Eastbridge Waterworks,802-555-0170
Eastbridge Waterworks,Larch,4,,802-555-0183
Mount Abner Snowmaking Pond,Kestrel,2.5,Upper Tannery,802-555-0195
Upper Tannery,Kestrel,3,Lower Tannery,802-555-0102
Lower Tannery,Kestrel,3,Lake Verity,802-555-0102
Lake Verity,Larch,2.5,,802-555-0109
Pruitt Farm Pond,Orrin,2,Sawyer's Crossing,802-555-0121
Sawyer's Crossing,Orrin,3.5,,802-555-0138
Old Ice Pond,Tamarack,2,,
Heron Marsh,Sable,3,,802-555-0144
