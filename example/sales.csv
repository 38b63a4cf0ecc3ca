id,store,region
1,S1,
2,S2,South
3,S3,West
4,S3,
5,S9,
6,S9,
