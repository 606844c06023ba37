>rice
MAS--SVMAK
>maize
MAP--TVMAK
>cress
MASSMS-LAK
>tomato
MAS--SVM-K
>moss
MAS-ASVMAK
