# Made-up yearly high waters, in metres. The gauge was out of service in two years.
year,level
1990,3.45
1991,3.52
1992,3.96
1993,3.46
1994,3.49
1995,3.54
1996,3.28
1997,3.49
1998,
1999,3.57
2000,3.72
2001,3.21
2002,3.36
2003,3.21
2004,3.74
2005,3.62
2006,3.15
2007,4.28
2008,4.13
2009,3.59
2010,3.56
2011,3.26
2012,3.08
2013,
2014,3.50
2015,3.17
2016,3.29
2017,3.32
2018,3.12
2019,3.46
2020,3.44
2021,3.79
2022,3.49
2023,3.58
2024,3.48
2025,3.60
2026,3.45
